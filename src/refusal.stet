// Why a request was refused. It has changed nothing, and the client gets "ERR" and the case's name.
pub type Refusal =
  | unknown_command
  | bad_arguments
  | no_station  // The connection hasn't said which station it is.
  | no_such_category
  | no_such_card
  | card_exists
  | nothing_can_air  // No client gets this, since its station goes on waiting.
  | full             // One of the server's quotas has been reached.
  | unavailable      // The server is stopping, or its disk or memory is full or failing.

pub fn Refusal.reply(self) -> Text { "ERR {@name}" }
