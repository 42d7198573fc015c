import doccomment { Doc, check, parse }
import json

test "a Doc and a Report can be written as JSON" {
  doc = parse(
    "Adds.\n@param \{int} [x=1] one\n@return it\n@throws Oops\n@see f\n@example f()\n@since 2"
  )
  expect json.decode<Doc>(json.encode(doc)) == doc
  expect json.encode(check(doc, ["x", "y"]))
    == `{"missing":["y"],"repeated":[],"out_of_order":[],"stale":[]}`
}
