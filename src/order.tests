import ./fixtures { dues }

// Each line's amount is its place in the order.
test "each step of the order settles only the ties of those before it" {
  lines = dues([
    "B protected lunch -60 USD 6 AKL",
    "B earned lunch 0 USD 3 LAX",
    "B earned dinner 0 USD 4 LAX",
    "B earned supper 0 USD 2 DXB",
    "A earned lunch 0 USD 5 AKL",
    "A earned dinner -1 USD 1 SYD",
  ])
  expect lines.map(due => due.amount) == [1, 2, 3, 4, 5, 6]
}
