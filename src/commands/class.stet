// The command `class`, which reports on a passage's saved games.
import cli
import terminal
import ../class { Class, Student }
import ../class_report
import ../contest
import ../saved_game { Lesson }
import ./common { bad_input, decode_game, print, read_bytes, read_passage }

pub type Games = List<cli.File> where it.size > 0

pub fn print_class(training: Str, path: Path, games: Games) {
  passage = read_passage(training, path)
  students = read_students(Lesson.new(training, passage), games)
  print(class_report.text(Class.new(training, passage, students), terminal.palette(:output)))
}

fn read_students(lesson: Lesson, games: Games) -> List<Student> {
  claim if succeeds {
    every student in result { contest.is_game_of(student.game, lesson.passage) }
  }

  var students = List<Student>(), names = Set<Text>()
  for file in games {
    path = file.path()
    game = decode_game(lesson, path, read_bytes(path))
    file_name = path.name() else panic("only a folder has no name")
    name = class_report.student_name(file_name.bytes.utf8_lossy())
    if not names.add(name) {
      fail bad_input(path, "another game already has the name {name}")
    }

    students.push(Student { name, game })
  }

  students
}
