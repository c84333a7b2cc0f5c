// Reads the files that `--avoid` names.
part of main

// Each bad line comes with the name of its file.
type BadWordsToAvoid { lines: List<(Text, words.BadLine)> }

fn BadWordsToAvoid.messages(self) -> List<Text> {
  @lines.map(((file, line)) => "{file}: {line.message()}")
}

fn read_avoided(files: [cli.File]) -> Set<Word> {
  // Every file is read, and none of the words that are found in it is lost.
  claim if succeeds { io.read_text.calls.size == files.size }
  claim before io.read_text(path, _) { identical(path, files[io.read_text.calls.size].path()) }
  claim if succeeds {
    every io.read_text(_, _) returned text {
      if words.parse_first_words(text) returns parsed { result.has_all(parsed.words) }
    }
  }

  var avoided = Set<Word>(), bad_lines = List<(Text, words.BadLine)>()
  for file in files {
    invariant every io.read_text(_, _) returned text {
      if words.parse_first_words(text) returns parsed { avoided.has_all(parsed.words) }
    }

    found = words.parse_first_words(io.read_text(file.path()))
    avoided.add_all(found.words)
    for line in found.bad_lines { bad_lines.push((file.text(), line)) }
  }

  if not bad_lines.is_empty() { fail BadWordsToAvoid { lines: bad_lines } }
  avoided
}
