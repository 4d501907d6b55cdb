// How a script in test/ or slow/ fails when it gets a wrong answer. With no main, this isn't one.
pub data Wrong { reason: Text }
