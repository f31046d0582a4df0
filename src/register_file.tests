fn meaning(text: Str) -> List<Text> {
  parse(text).site_by_code.map((code, site) => "{code.utf8_lossy()}>{site}").sorted()
}

const scheme = "code,name,now\nFAIR,Fair Isle,\nSpurn,\"Spurn, the Point\",\nKILN,Kilnsea,SP1\n"
  + "SP1,Spurn Warren,spurn\nBARD,Bardsey,\n"

test "an old code belongs to the site that it leads to, as that site's row spells it" {
  expect meaning(scheme) == ["BARD>BARD", "FAIR>FAIR", "KILN>Spurn", "SP1>Spurn", "SPURN>Spurn"]
}

test "the order, the other columns and the steps on the way aren't part of the meaning" {
  expect parse("\u{feff}Now,CODE\r\n,BARD\r\nSPURN,kiln\r\n\r\nSpurn,SP1\r\n,Spurn \r\n,\"FAIR\"")
    == parse(scheme)
}

test "a row with no `now`, or a blank one, is a current site" {
  expect meaning(
    each("code\na", "code,now\na,\n", "code,now\n\" a\t\", \t\n", "now,code\n\"\",a\n")
  ) == ["A>a"]
}

test "blank lines are ignored wherever they are, but they're counted" {
  text = "\u{feff}\r\n \ncode,name\n\t \nA,\"two\n\nlines\"\n\n"
  expect meaning("{text} ") == ["A>A"]
  expect parse("{text}a,x\n") fails :row(9, :repeated_code)
}

test "a register needs a usable header and a row" {
  expect parse(each("", "\n", "site,now\nA,\n")) fails :header(:no_column, "code")
  expect parse("code,Code\nA,B\n") fails :header(:repeated_column, "code")
  expect parse("code,now, NOW\nA,,\n") fails :header(:repeated_column, "now")
  expect parse("code,\"name\nA,x\n") fails :header(:unclosed_quote, "code")
  expect parse("code\rA\rB\r") fails :header(:lone_cr, "code")
  expect parse(each("code", "code\n", "code,now\n\n \r\n")) fails :no_rows
}

test "a faulty row is named by its line" {
  (row, problem) = each(
    ("B,\"A", RowProblem.unclosed_quote),
    ("B", RowProblem.wrong_cell_count),
    ("B,,", RowProblem.wrong_cell_count),
    (",", RowProblem.blank_code),
    ("\" \",A", RowProblem.blank_code),
    ("../B,", RowProblem.unsafe_code),
    ("B 1,A", RowProblem.unsafe_code),
    (" \"B\",", RowProblem.unsafe_code),
    ("a ,", RowProblem.repeated_code),
    ("A,Z", RowProblem.repeated_code),
    ("B,C", RowProblem.unlisted_now),
    ("B,../A", RowProblem.unlisted_now),
    ("B,b", RowProblem.in_loop),
  )
  _ = parse("code,now\nA,\n{row}\nZ,\n") catch bad {
    expect bad == :row(3, problem)
    return
  }

  panic("the register was accepted")
}

test "a row that only leads to a fault isn't the one that's named" {
  expect parse("code,now\nA,B\nB,C\nC,b\n") fails :row(3, :in_loop)
  expect parse("code,now\nA,B\nB,C\n") fails :row(3, :unlisted_now)
}

test "every way to link four codes is followed to its end, or refused as a loop" {
  nows = [each(-1..4), each(-1..4), each(-1..4), each(-1..4)]  // A current site has -1.
  var text = "code,now\n", ends = [0, 1, 2, 3]
  for index, now in nows {
    text.add(if now < 0 { "s{index},\n" } else { "s{index},S{now}\n" })
    for edit end in ends {
      if nows[end] >= 0 { end = nows[end] }
    }
  }

  if ends.all(end => nows[end] < 0) {
    expect meaning(text) == List.filled_by(4, index => "S{index}>s{ends[index]}")
  } else {
    expect parse(text) fails :row(_, :in_loop)
  }
}
