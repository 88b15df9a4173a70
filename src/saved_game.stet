// A saved game's file:
//
//   3 bytes   89 4e 47, which no UTF-8 text or packed passage starts with
//   4 bytes   the CRC-32 of the rest, lowest byte first
//   the rest  a `SavedGame`, in Stet's binary format
import bytes { Bytes }
import crc
import ./contest
import ./progress { Game }

const magic: [u8; 3] = [0x89, 'N', 'G']
const checksum_at = 3
const contents_at = 7

data SavedGame { training_checksum: u32, passage_checksum: u32, game: Game }

SavedGame is Bytes { is_saved = true }

pub table Refusal | message: Str {
  not_a_game      | "this isn't a saved game"
  damaged         | "this saved game is damaged or incomplete"
  other_passage   | "this game belongs to another passage"
  other_training  | "this game needs the training text that it was played with (see --train)"
}

// The passage and the training text that a game belongs to.
pub data Lesson { passage: List<Char>, passage_checksum: u32, training_checksum: u32 }

pub fn Lesson.new(training: Str, passage: Str) -> Lesson {
  Lesson {
    passage: passage.char_list(),
    passage_checksum: crc.crc32(0, passage),
    training_checksum: crc.crc32(0, training),
  }
}

spec fn holds(file: [u8], saved: SavedGame) -> Bool {
  file.size >= contents_at
    and file[..checksum_at] == magic
    and file.load_le32(checksum_at) == crc.crc32(0, file[contents_at..])
    and bytes.spells(file[contents_at..], saved)
}

fn Lesson.label(self, take game: Game) -> SavedGame {
  SavedGame { training_checksum: @training_checksum, passage_checksum: @passage_checksum, game }
}

pub fn encode(lesson: Lesson, take game: Game) -> List<u8> {
  claim holds(result, lesson.label(game))

  contents = bytes.encode(lesson.label(game))
  var file = concat([magic])
  file.put_le32(crc.crc32(0, contents))
  file + contents
}

pub fn decode(lesson: Lesson, file: [u8]) -> Game fails Refusal {
  claim if succeeds { contest.is_game_of(result, lesson.passage) }

  // A game is only returned if the file has its own checksum.
  claim if succeeds { file.le32(checksum_at) == crc.crc32(0, file[contents_at..]) }

  // An intact file gives its game to just the lessons that have its checksums, and that it fits.
  claim every held: SavedGame {
    if holds(file, held) {
      is_this_lessons = held.passage_checksum == lesson.passage_checksum
        and held.training_checksum == lesson.training_checksum
        and contest.is_game_of(held.game, lesson.passage)

      if is_this_lessons {
        succeeds
          and result.efforts == held.game.efforts
          and result.wrong_keys.keys() == held.game.wrong_keys.keys()
      } else {
        fails
      }
    }
  }

  if not file.starts_with(magic) { fail :not_a_game }
  if file.size < contents_at { fail :damaged }
  contents = file[contents_at..]
  if file.load_le32(checksum_at) != crc.crc32(0, contents) { fail :damaged }

  saved = bytes.try_decode<SavedGame>(contents) else fail :damaged
  if saved.passage_checksum != lesson.passage_checksum { fail :other_passage }
  if saved.training_checksum != lesson.training_checksum { fail :other_training }
  if not contest.fits(saved.game, lesson.passage) { fail :damaged }
  saved.game
}
