// A mistake in something that the user supplied, worded for that user.
pub data Problem { message: Text }

// Says where the mistake is, as in "line 3" or a file's name.
pub fn Problem.at(self, place: Str) -> Problem { Problem { message: "{place}: {@message}" } }

pub fn problem(message: Str) -> Problem { Problem { message } }
