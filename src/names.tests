import ./assemble { assemble }
import ./fixtures/drawings { survey_of }

test "ids are kept where they can be, and names never collide" {
  sketch = "pipe a 0,0 9,0; tank j1 0,0; valve P1 2,0; pump P1 4,0; valve [END] 6,0; valve D1 7,0"
  network = assemble(survey_of(sketch), 1.0).network
  names = Names.of(network)
  expect names.devices == ["P1", "D2", "D3", "D1"]
  expect names.pipes[0] == "P2"
  expect (names.node(network.pipes[0].from), names.node(network.pipes[0].to)) == ("j1", "J2")
}
