fn meaning(text: Str) -> List<Text> {
  parse(text).site_by_code.map((code, site) => "{code.utf8_lossy()}>{site}").sorted()
}

const scheme = "code,name,now\nFAIR,Fair Isle,\nSpurn,\"Spurn, the Point\",\nKILN,Kilnsea,SP1\n"
  + "SP1,Spurn Warren,spurn\nBARD,Bardsey,\n"

test "an old code belongs to the site that it leads to, as that site's row spells it" {
  expect meaning(scheme) == ["BARD>BARD", "FAIR>FAIR", "KILN>Spurn", "SP1>Spurn", "SPURN>Spurn"]
}

test "the order, the other columns and the steps on the way aren't part of the meaning" {
  expect parse("\u{feff}Now,CODE\r\n,BARD\r\nSPURN,kiln\r\n\r\nSpurn,SP1\r\n,Spurn \r\n,\"FAIR\"")
    == parse(scheme)
}

test "a row with no `now`, or a blank one, is a current site" {
  expect meaning(
    each("code\na", "code,now\na,\n", "code,now\n\" a\t\", \t\n", "now,code\n\"\",a\n")
  ) == ["A>a"]
}

test "blank lines are ignored wherever they are, but they're counted" {
  text = "\u{feff}\r\n \ncode,name\n\t \nA,\"two\n\nlines\"\n\n"
  expect meaning("{text} ") == ["A>A"]
  expect parse("{text}a,x\n") fails :row(9, :repeated_code)
}

test "a register needs a usable header and a row" {
  expect parse(each("", "\n", "site,now\nA,\n")) fails :header(:no_column, "code")
  expect parse("code,Code\nA,B\n") fails :header(:repeated_column, "code")
  expect parse("code,now, NOW\nA,,\n") fails :header(:repeated_column, "now")
  expect parse("code,\"name\nA,x\n") fails :header(:unclosed_quote, "code")
  expect parse("code\rA\rB\r") fails :header(:lone_cr, "code")
  expect parse(each("code", "code\n", "code,now\n\n \r\n")) fails :no_rows
}

test "a faulty row is named by its line" {
  (row, problem) = each(
    ("B,\"A", RowProblem.unclosed_quote),
    ("B", RowProblem.wrong_cell_count),
    ("B,,", RowProblem.wrong_cell_count),
    (",", RowProblem.blank_code),
    ("\" \",A", RowProblem.blank_code),
    ("../B,", RowProblem.unsafe_code),
    ("B 1,A", RowProblem.unsafe_code),
    (" \"B\",", RowProblem.unsafe_code),
    ("a ,", RowProblem.repeated_code),
    ("A,Z", RowProblem.repeated_code),
    ("B,C", RowProblem.unlisted_now),
    ("B,../A", RowProblem.unlisted_now),
    ("B,b", RowProblem.in_loop),
  )
  _ = parse("code,now\nA,\n{row}\nZ,\n") catch bad {
    expect bad == :row(3, problem)
    return
  }

  panic("the register was accepted")
}

test "a row that only leads to a fault isn't the one that's named" {
  expect parse("code,now\nA,B\nB,C\nC,b\n") fails :row(3, :in_loop)
  expect parse("code,now\nA,B\nB,C\n") fails :row(3, :unlisted_now)
}

test "every way to link four codes is followed to its end, or refused as a loop" {
  nows = [each(-1..4), each(-1..4), each(-1..4), each(-1..4)]  // A current site has -1.
  var text = "code,now\n", ends = [0, 1, 2, 3]
  for index, now in nows {
    text.add(if now < 0 { "s{index},\n" } else { "s{index},S{now}\n" })
    for edit end in ends {
      if nows[end] >= 0 { end = nows[end] }
    }
  }

  if ends.all(end => nows[end] < 0) {
    expect meaning(text) == List.filled_by(4, index => "S{index}>s{ends[index]}")
  } else {
    expect parse(text) fails :row(_, :in_loop)
  }
}

fn names(text: [u8]) -> List<Text> {
  register = parse(text, by_name: true)
  register.current_sites().map(site => "{site}>{register.name_of(site)}")
}

test "a site has the name in its own row, and only if names are wanted" {
  expect names(scheme) == ["BARD>Bardsey", "FAIR>Fair Isle", "Spurn>Spurn, the Point"]
  expect parse(each(scheme, "code,name,name\nA,../x,y\nB,../x,y\n")).name_by_site.is_empty()
}

test "an old code's name is ignored, whatever it is" {
  name = each("Fair Isle", "../x", "x".repeat(252))
  expect names("code,name,now\nOLD,{name},A\nA,Fair Isle,\n") == ["A>Fair Isle"]
}

test "a name is trimmed, unquoted and trimmed again, and a blank one leaves the code" {
  (cell, name) = each(
    (" St Abb's  Head\t", "St Abb's  Head"),
    (`" The ""Obs"", Môn "`, `The "Obs", Môn`),
    (`""""""`, `""`),
    (`a""b`, `a""b`),
    ("\t\"x\"\t", "x"),
    (` "x"`, "x"),
    (`'t Zand - N\S...`, `'t Zand - N\S...`),
    ("", "a"),
    (" \t", "a"),
    (`" "`, "a"),
  )
  text = each("code,name\na,{cell}", "code, NAME \r\na,{cell}\r\n", "\"Name\",code\n{cell},a\n")
  expect names(text) == ["a>{name}"]
}

// Returns each text of up to `size` quotes, spaces and letters.
fn short_texts(size: Int) -> List<Text> {
  var texts: List<Text> = [""]
  for _ in 0..size {
    texts = [""] + texts.flat_map(text => ["\"{text}", " {text}", "x{text}"])
  }

  texts
}

// This works from the name to the cell, so it shares nothing with the code that reads one.
test "a cell that's some text in quotes names that text, and any other names itself" {
  texts = short_texts(7)
  text_by_cell = Map.of(texts, text => ("\"{text.replace("\"", "\"\"")}\"", text))
  for cell in texts {
    found = names("code,name\na,{cell}\n") catch :row(2, :unclosed_quote) {
      expect cell.starts_with("\"") and not text_by_cell.has(cell.trim())
      continue
    }

    name = (text_by_cell.get(cell.trim()) else cell).trim()
    expect found == ["a>{if name.is_empty() { "a" } else { name }}"]
  }
}

test "names need just one column" {
  expect names("code,now\nA,\n") fails :header(:no_column, "name")
  expect names("code,name,Name\nA,x,y\n") fails :header(:repeated_column, "name")
}

test "a name that would leave the folder, hide its file or garble a listing is refused" {
  cell = each("../up", "/etc/x", "a/b", ".", "..", " .x", "a\u{0}b", "a\tb", "\"a\nb\"", "\u{7f}")
  expect names("code,name\nA,x\nB,{cell}\n") fails :row(3, :unsafe_name)
}

test "a name's length is counted in bytes, once it's unquoted and trimmed" {
  longest = "{"ô".repeat(125)}\""
  expect names("code,name\nA,\" {longest}\" \"\n") == ["A>{longest}"]
  expect names("code,name\nA,{"ô".repeat(126)}\n") fails :row(2, :long_name)
}

test "two current sites can't have one file" {
  rows = each("A,Isle,\nB,\" Isle\",", "A,B,\nB,,", "A,,\nB,A,")
  expect names("code,name,now\nOLD,,{each("A", "B")}\n{rows}\n") fails :shared_name(4, 3)
}

test "a name may be a code that no file has, or differ from another only in case" {
  expect names("code,name,now\nA,B,\nB,A,\nC,OLD,\nOLD,,A\nD,old,\n")
    == ["A>B", "B>A", "C>OLD", "D>old"]
}
