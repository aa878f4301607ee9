// Why a request was rejected. The client gets "ERR" and the case's name.
pub type Rejection =
  | unknown_command
  | bad_arguments  // There are too many or too few, or one is malformed or out of range.
  | over_quota
  | no_such_service
  | no_such_machine
  | no_such_rack
  | in_use  // A machine still hosts the service.
