// One client's side of the bridge. To the client, it looks like an engine of its own.

pub type ClientId = distinct Int

pub type Client { outbox: Text = "" }

pub fn Client.new() -> Client { Client {} }

pub fn Client.has_output(self) -> Bool { not @outbox.is_empty() }

pub fn Client.take_output(edit self) -> Text { replace(edit @outbox, "") }

pub fn Client.tell(edit self, line: Str) { @outbox.add("{line}\n") }
