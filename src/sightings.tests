test "a picture that an interrupted run moved is found there, and not at a new copy" {
  var picture = Picture.arrived("a.jpg")
  picture.send_to("Park/a.jpg", open: Set(), is_gathering: false)
  expect locate(picture, none, ["Best/a.jpg", "Park/a.jpg"], Set(), Map(), Map()) == "Park/a.jpg"
}

test "a picture that has moved is found in a folder before it's found at the top" {
  picture = Picture.placed("Park/a.jpg")
  expect locate(picture, none, ["Copy.jpg", "Picnic/a.jpg"], Set(), Map(), Map()) == "Picnic/a.jpg"
}
