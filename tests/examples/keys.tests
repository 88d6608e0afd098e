// Examples of the keys that move the crosshair along a line, and of keys in general.

import chartbrush { Key, Sample }
import /core/fixtures { level, tens }
import ./helpers { inspect, inspect_days, move_to, press, shown, zoom }

test "arrow keys visit points that share a pixel or an x, and step over gaps" {
  var inspector =
    inspect([[:point(5.0, 1.0), :point(5.0, 1.0), :point(5.001, 2.0), :gap, :point(900.0, 3.0)]])
  for record in [0, 1, 2, 4, 4] {
    press(edit inspector, [:right])
    expect shown(inspector) == (0, record)
  }

  for record in [2, 1, 0, 0] {
    press(edit inspector, [:left])
    expect shown(inspector) == (0, record)
  }
}

test "keys come in at the first point in view, and left and right follow the screen" {
  var inspector = inspect([level(50.0, tens)])
  zoom(edit inspector, (75.0, 25.0))
  press(edit inspector, [:down])
  expect shown(inspector) == (0, 3)
  press(edit inspector, [:left])
  expect shown(inspector) == (0, 4)
  press(edit inspector, [:escape, :end])
  expect shown(inspector) == (0, 10)
  press(edit inspector, [:home])
  expect shown(inspector) == (0, 0)
}

test "only a real move over the plot takes the crosshair from the keys" {
  var inspector = inspect([level(50.0, tens)])
  move_to(edit inspector, 30.0)
  press(edit inspector, [:right])
  move_to(edit inspector, 30.0)
  move_to(edit inspector, -5.0)
  expect inspector.handle(:pointer_leave) == :ignored and shown(inspector) == (0, 4)
  move_to(edit inspector, 31.0)
  expect shown(inspector) == (0, 3)
}

test "a page is a tenth of the points in view, and at least one, whichever way the axis runs" {
  var inspector = inspect_days()
  pixels = each((0.0, 900.0), (900.0, 0.0))
  press(edit inspector, [:end])
  for (last_day, record) in [(90.0, 81), (45.0, 77), (5.0, 76), (18.0, 75), (19.0, 73)] {
    zoom(edit inspector, (0.0, last_day), pixels)
    press(edit inspector, [:page_up])
    expect shown(inspector) == (0, record)
  }

  press(edit inspector, [:page_down])
  expect shown(inspector) == (0, 75)
}

test "a page counts the points of the crosshair's own series, and not its gaps" {
  broken = List.filled_by(60, i => if i % 2 == 0 { Sample.point(F64(i), 999.0) } else { :gap })
  var inspector = inspect([level(50.0, tens), broken])
  press(edit inspector, [:home, :down, :page_down])
  expect shown(inspector) == (1, 6)
}

test "paging stops at the ends" {
  var inspector = inspect_days()
  press(edit inspector, [:home, :right, :page_up])
  expect shown(inspector) == (0, 0)
  press(edit inspector, [:end, :left, :page_down])
  expect shown(inspector) == (0, 90)
}

test "the first page key only brings the crosshair in, and it then outlasts the pointer" {
  var inspector = inspect_days()
  zoom(edit inspector, (30.0, 90.0))
  press(edit inspector, [each(Key.page_up, Key.page_down)])
  expect inspector.handle(:pointer_leave) == :ignored and shown(inspector) == (0, 30)
}

test "a key with nothing to act on is left to the application" {
  var inspector = inspect([[], [:gap]])
  expect inspector.handle(:key(each(Key.all))) == :ignored
}

test "a browser's key names are understood" {
  (name, key) = each(
    ("ArrowLeft", Key.left),
    ("ArrowRight", Key.right),
    ("ArrowUp", Key.up),
    ("ArrowDown", Key.down),
    ("Home", Key.home),
    ("End", Key.end),
    ("PageUp", Key.page_up),
    ("PageDown", Key.page_down),
    ("Escape", Key.escape),
    ("Delete", Key.delete),
    ("Backspace", Key.delete),
    ("Enter", Key.enter),
    ("b", Key.b),
    ("B", Key.b),
    ("[", Key.left_bracket),
    ("]", Key.right_bracket),
    ("m", Key.m),
    ("M", Key.m),
  )

  expect Key.from_browser(name) == key
  expect Key.from_browser("Tab") is none
}
