// Why a request was refused. The client gets "ERR", the reason's name and the detail.

pub type Reason =
  | syntax      // The line isn't a request.
  | expression  // The expression can't be parsed, or is too large.
  | conflict    // The build already has a different decision of that name.
  | quota       // It would go over one of the limits in README.md.

pub data Rejection { reason: Reason, detail: Text }

pub fn Rejection.new(reason: Reason, detail: Str) -> Rejection { Rejection { reason, detail } }

pub fn Rejection.reply(self) -> Text { "ERR {@reason.name} {@detail}" }
