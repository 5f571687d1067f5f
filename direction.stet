// Which way neighbors may be pushed, or on which side they take part when time is given back.
pub table Direction | allows_earlier: Bool | allows_later: Bool {
  later             | false                | true
  earlier           | true                 | false
  both              | true                 | true
}
