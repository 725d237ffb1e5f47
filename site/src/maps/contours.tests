import ../landforms/sketches { sketch }

const frame = Area { left: 0, top: 0, right: 9, bottom: 9 }

fn loops(drawing: Str) -> Int {
  outline(sketch(drawing), 0, frame).bytes.count(byte => byte == 'Z')
}

test "a one-cell island is drawn round the middle of its cell" {
  expect outline(sketch("~~~~\n~~1~\n~~~~"), 45, frame)
    == "M45 25Q50 20 55 25Q60 30 55 35Q50 40 45 35Q40 30 45 25Z"
}

test "land that touches at a corner is drawn apart, as the landform tests take it to be" {
  expect loops("~~~~\n~.~~\n~~.~\n~~~~") == 2
  expect loops("~~~~\n~..~\n~~.~\n~~~~") == 1
}

test "an island with a pond has two shores, and open water has none" {
  expect loops("~~~~~\n~...~\n~.~.~\n~...~\n~~~~~") == 2
  expect loops("~") == 0
}
