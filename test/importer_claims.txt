// Claims that a user might prove from the package's promises. importer.sh puts them in its program.
// This isn't a .stet file, since it would then be checked as a part of the package.

import local/numbering { Recognizer, Scheme }

pub proof fn logo_is_right(recognizer: Recognizer, text: Str, longer: Str) {
  require longer.starts_with(text)
  claim if recognizer.read(text).certain() is some(name)
      and recognizer.read(longer).status == :complete {
    recognizer.read(longer).winner == name
  }

  numbering.certain_stays_the_winner(recognizer, text, longer)
}
