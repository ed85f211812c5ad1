// The limits on bodies.
import server/scenarios
import ./helpers { admin, log_of, technician, upshift, with_bounds }

with scenarios

test "only a log may be over 64 KiB" {
  with_bounds(() => {
    (staff, dealer) = (admin(), `{"name":"North"}`)
    expect staff.post("/dealers", dealer.pad_end(65_536)).status() == 201
    expect technician("ann").post("/claims", dealer.pad_end(65_537)).status() == 413
    for path in ["/dealers", "/login", "/password"] {
      expect staff.post(path, dealer.pad_end(65_537)).status() == 413
    }
  })
}

test "a body that's too large gets 413, unless its sender may not call the route at all" {
  too_large = log_of([upshift(1)]).pad_end((10 << 20) + 1)
  with_bounds(() => {
    (ann, staff) = (technician("ann"), admin())
    expect ann.post("/logs", too_large).status() == 413
    expect staff.post("/logs", too_large).status() == 403
    expect ann.post("/dealers", `{"name":"North"}`.pad_end(65_537)).status() == 403
  })
}
