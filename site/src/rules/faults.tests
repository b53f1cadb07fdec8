// The legs have the spots before 10, and those from 50 on.
fn faults_at(found: [Size]) -> Faults { Faults(found, 10, 50) }

test "each spot between the legs is priced, and each leg only once" {
  expect faults_at([]).is_empty() and faults_at([]).price() == 0.0
  expect faults_at([10, 30, 49]).price() == 600.0
  expect faults_at([0, 9]).price() == 800.0 and faults_at([9, 50, 55]).price() == 1600.0
  for spot in [9, 30, 50] { expect not faults_at([Size(spot)]).is_empty() }
}

test "a fault blocks an end if it's in the leg, or within six spots of it" {
  for spot in 0..60 {
    faults = faults_at([spot])
    expect faults.blocks_start() == (spot < 16) and faults.blocks_end() == (spot >= 44)
  }
}
