import ./cities { City }
import ./oceans { Ocean }

expect can_set("THE QUICK BROWN FOX JUMPS OVER A LAZY DOG, 1234567890 & CAFÉ!")
expect not can_set("夜中") and not can_set("lower case")
expect City.all.all(city => can_set(unicode.upper(city.title)))
expect Ocean.all.all(ocean => can_set(unicode.upper(ocean.title)))
expect ems("SÃO") == ems("SAO")

test "a line has its words as text, a block for each letter, and its accents" {
  drawing = line("Ü I", Point { x: 0.0, y: 0.0 }, 128.0, svg.red)
  expect drawing.text().contains("<title>Ü I</title>")
  expect (drawing.text().count("<use"), drawing.text().count("<path")) == (2, 1)
  expect type_case().text().contains("id=\"sort85\"") and drawing.text().contains("#sort85")
}
