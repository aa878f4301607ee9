// Sets an order's status with no checks, so that a test can break a rule on purpose.
pub fn overwrite(edit orders: Orders, key: Key, status: Status) {
  expect orders.rows.update(key, order => { order.status = status })
}
