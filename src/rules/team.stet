// Who is on a session, and when. Each place has its own time, inside the session's.
import json { Json }
import ./span { Span }

// A held place, without its rate.
pub data Member is Json { interpreter_id: Int, time: Span }
