// Saves the puzzle, its key and its answers together, and never over an input.
part of main

import file_changes
import ./comb { Comb }

// Every file that a run saves. Both `save` and `refuse_to_save_over` go through them all.
table Output | description: Str {
  puzzle     | "a picture"
  key        | "a picture"
  answers    | "answers.txt"
}

// The names aren't a column of the table, since a name that's filled into a path counts as outside
// data, and a link there would be refused with another message.
fn Output.path_in(self, folder: Path) -> Path {
  match self {
    :puzzle => "{folder}/puzzle.svg"
    :key => "{folder}/key.svg"
    :answers => "{folder}/answers.txt"
  }
}

fn Output.name_in(self, folder: Path) -> Text {
  name = @path_in(folder).name() else panic("an output's path ends in its name")
  "{name}"
}

data Contents { puzzle_svg: Text, key_svg: Text, answers_txt: Text }

fn Contents.text_for(self, output: Output) -> Str {
  match output {
    :puzzle => @puzzle_svg
    :key => @key_svg
    :answers => @answers_txt
  }
}

// A line for each answer, in number order. It can be read back as a list.
fn record_of(filled: Comb) -> Text {
  filled.answers.map(answer => "{words.text_of(answer.entry.word)}  {answer.entry.clue}\n").join("")
}

type SavedOver { output: Output, input_name: Text }

fn SavedOver.messages(self) -> List<Text> {
  ["{@output.description} would be saved over {@input_name}"]
}

fn refuse_to_save_over(input: Path, input_name: Str, folder: Path) {
  for output in Output.all {
    if io.is_same_file(input, output.path_in(folder)) { fail SavedOver { output, input_name } }
  }
}

const ordinary_file = file_changes.SaveOptions { mode: 0o666 }

// Every file is written in full before anything old is touched. Then the puzzle's old companions go
// first and its new ones come last, so that a run that's cut short can't leave one beside another
// puzzle.
fn save(path: Path, contents: Contents) {
  folder = io.Folder.open_or_create(path)
  _lock = folder.lock()
  companions = Output.all.filter(output => output != :puzzle)
  file_changes.save_many((edit companion_batch) => {
    for output in companions {
      stage(edit companion_batch, folder, output.name_in(path), contents.text_for(output))
    }

    file_changes.save_many((edit puzzle_batch) => {
      stage(edit puzzle_batch, folder, Output.puzzle.name_in(path), contents.text_for(:puzzle))
      for output in reverse companions { folder.remove(output.name_in(path)) }
    })
  })
}

fn stage(edit batch: file_changes.SaveBatch, folder: io.Folder, name: Str, text: Str) {
  batch.stage(folder, name, ordinary_file, add => add(text))
}
