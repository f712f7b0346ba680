// Why a run stops, with the message for its user. main gives each case its exit code.
pub type Failure = bad_input(Text) | write_failed(Text)
