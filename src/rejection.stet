// Why a line was ignored. The floor and the day both fail with these, and a notice names the case.
pub type Rejection =
  | bad_command
  | unknown_service
  | unknown_counter
  | unknown_ticket
  | not_called_here
  | not_served_here
  | no_stops
