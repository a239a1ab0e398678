# A sample kit. The app starts on the first screen.
kit Fernweh
about A booking kit for small stays and long weekends

tabs Main
  Explore -> Explore
  Trips -> Trips
  Profile -> Profile

screen Welcome
  look picture
  journey Getting started
  Get started -> replace Sign in

screen Sign in
  look form
  Continue -> restart Explore
  Forgot password -> open Reset password

screen Reset password
  look form
  Back -> back
  Send link -> show Link sent

dialog Link sent
  Sign in -> back to Sign in
  Close -> close

screen Explore
  look grid
  journey Finding a stay
  tabs Main
  Search -> open Results
  Today's pick -> open Stay

screen Results
  look list
  tabs Main
  Back -> back
  Show on map -> replace Map
  View stay -> open Stay
  Filter -> show Filters

dialog Filters
  Apply -> close

screen Map
  look map
  tabs Main
  Back -> back
  View stay -> open Stay

screen Stay
  look picture
  Back -> back
  Reserve -> open Dates
  Share -> show Share

dialog Share
  Close -> close

screen Dates
  look form
  journey Booking
  Back -> back
  Continue -> open Checkout

screen Checkout
  look list
  Back -> back
  Cancel booking -> leave Dates
  Pay -> show Confirm payment

dialog Confirm payment
  Pay now -> replace Booked from Dates
  Cancel -> close

screen Booked
  look success
  Close -> close
  View trip -> replace Trip

screen Trips
  look grid
  journey On the trip
  tabs Main
  Next trip -> open Trip

screen Trip
  look map
  Back -> back
  Message host -> open Chat

screen Chat
  look chat
  Back -> back

screen Profile
  look profile
  journey Account
  tabs Main
  Edit details -> open Your details
  Help -> open Help
  Sign out -> restart Welcome

screen Your details
  look form
  Back -> back
  Save -> show Details saved

dialog Details saved
  Done -> leave

screen Help
  Back -> back
