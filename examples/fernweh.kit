# A sample kit. The app starts on the first screen.
kit Fernweh
about A booking kit for small stays and long weekends

tabs Main
  Explore -> Explore
  Trips -> Trips
  Profile -> Profile

screen Welcome
  journey Getting started
  Get started -> replace Sign in

screen Sign in
  Continue -> replace Explore
  Forgot password -> open Reset password

screen Reset password
  Back -> back
  Send link -> show Link sent

dialog Link sent
  Close -> close

screen Explore
  journey Finding a stay
  tabs Main
  Search -> open Results
  Today's pick -> open Stay

screen Results
  tabs Main
  Back -> back
  Show on map -> replace Map
  View stay -> open Stay
  Filter -> show Filters

dialog Filters
  Apply -> close

screen Map
  tabs Main
  Back -> back
  View stay -> open Stay

screen Stay
  Back -> back
  Reserve -> open Dates
  Share -> show Share

dialog Share
  Close -> close

screen Dates
  journey Booking
  Back -> back
  Continue -> replace Checkout

screen Checkout
  Back -> back
  Pay -> show Confirm payment

dialog Confirm payment
  Pay now -> replace Booked
  Cancel -> close

screen Booked
  Close -> close
  View trip -> replace Trip

screen Trips
  journey On the trip
  tabs Main
  Next trip -> open Trip

screen Trip
  Back -> back
  Message host -> open Chat

screen Chat
  Back -> back

screen Profile
  journey Account
  tabs Main
  Edit details -> open Your details
  Saved stays -> open Saved

screen Your details
  Back -> back
  Save -> show Details saved

dialog Details saved
  Done -> close

screen Saved
  Back -> back
