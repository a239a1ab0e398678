kit Corner Shop
about A small storefront

tabs Main
  Shop -> Home
  Orders -> Orders

screen Home
  look grid
  tabs Main
  Cart -> open Checkout

screen Checkout
  Back -> back
  Pay -> show Confirm

dialog Confirm
  Pay now -> replace Receipt
  Cancel -> close

screen Receipt
  look success
  Back -> back

screen Orders
  journey After the sale
  tabs Main
  Last order -> open Receipt
