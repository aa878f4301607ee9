// Why a request was rejected. The client gets "ERR" and the case's name.
//
// After some of them, the lines that follow mustn't run. The client may be a stranger or speak
// another protocol, or its later requests may depend on one that wasn't saved.
pub table Rejection | ends_connection: Bool {
  bad_token         | true
  unknown_command   | true
  try_again         | true
  bad_arguments     | false  // There are too many or too few, or one is malformed or out of range.
  not_allowed       | false  // The command is for the other role.
  rack_is_service   | false  // The rack has a service's name, so it was probably left out.
  over_quota        | false
  no_such_service   | false
  no_such_machine   | false
  no_such_rack      | false
  no_such_order     | false
  id_taken          | false  // The machine has an order of the other kind with that id.
  in_use            | false  // A machine still hosts the service, or the machine still has open orders.
  not_released      | false  // The order is still pending, so it can't be confirmed.
  not_pending       | false  // The order has gone out or ended, so it can't be marked urgent.
  canceled          | false  // The order was canceled, so it can't be confirmed.
  confirmed         | false  // The order was confirmed, so it can't be canceled or requeued.
  unconfirmed       | false  // The machine has yet to confirm an order of this outage.
  stale_outage      | false  // That isn't the machine's current outage.
}
