// Stand-in organizers, who answer as the input file says.
import json { Json }
import tasks
import time
import ../consent { Organizers }
import ../moves { Move }

pub type Answer = agree | decline | silence

pub data Script { answer: Answer, after_ms: time.Milliseconds = 0s }
  where after_ms >= 0s, "can't have a negative after_ms"

pub Script is Json

// Anyone who has no script stays silent.
pub data ScriptedOrganizers { scripts: Map<Text, Script> }

pub ScriptedOrganizers is Organizers {
  fn ask(self, move: Move) -> Organizers.ask {
    script = @scripts.get(move.meeting.organizer) else Script { answer: :silence }
    match tasks.sleep(if script.answer is :silence { forever } else { script.after_ms }) {
      :woke => match script.answer {
        :agree => :agreed
        :decline => :declined
        :silence => :timed_out
      }
      :timed_out => :timed_out
      :canceled => :canceled
      :malformed => :malformed
    }
  }
}
