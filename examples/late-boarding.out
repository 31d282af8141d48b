[1m0s] seal pending
[1m10s] manifest, seal pending
  fore hasn't answered
  aboard (0)
  ashore (1): ann
[1m20.02s] SEALED
[1m30s] manifest, SEALED
  aboard (1): bo
  ashore (1): ann
[1m30.01s] seal VOID
[1m31s] coordinator crashed
[1m41s] manifest, seal VOID
  aft had a boarding after its final number, 1
  aboard (2): bo cy
  ashore (1): ann
[1m41s] seal pending
[1m41.02s] SEALED
[1m42s] manifest, SEALED
  aboard (2): bo cy
  ashore (1): ann
