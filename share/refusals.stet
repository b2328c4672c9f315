// Words that both the server and the page refuse with.

pub const draft_has_changed = "The draft has changed since you saw it. Look it over again."
