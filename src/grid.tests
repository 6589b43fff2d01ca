test "totals add up along both hierarchies, even if a store lacks a product" {
  totals = Totals.of([
    Leaf { product: "cola", store: "leeds", original: 1, units: 10 },
    Leaf { product: "cola", store: "york", original: 2, units: 30 },
    Leaf { product: "tea", store: "york", original: 4, units: 5 },
  ])

  expect totals.at(top) == Total { original: 7, units: 45 }
  expect totals.at(Cell { product: "cola" }) == Total { original: 3, units: 40 }
  expect totals.at(Cell { store: "york" }) == Total { original: 6, units: 35 }
  expect totals.at(Cell { product: "tea", store: "york" }) == Total { original: 4, units: 5 }
  expect not totals.by_cell.has(Cell { product: "tea", store: "leeds" })
}
