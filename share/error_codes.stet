// The codes by which the page tells one of the server's refusals from the others.

// The refusal's message is a question for the page to ask.
pub const needs_confirming = "needs-confirming"
