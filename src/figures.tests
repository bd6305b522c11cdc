const hydro = Generator { name: "hydro", volts: 230, ohms: 1 }

test "figures are rounded toward trouble" {
  volt = units_per_volt(hydro)
  expect volts_left(hydro, 10 * volt) == "220.0 V" and volts_left(hydro, 10 * volt + 1) == "219.9 V"
  expect volts_lost(hydro, 10 * volt) == "10.0 V" and volts_lost(hydro, 10 * volt + 1) == "10.1 V"
  expect load_amps(hydro, 2300) == "10.0 A" and load_amps(hydro, 2301) == "10.1 A"
  expect fault_amps(hydro, 2_300_000_000) == "100.0 A"
    and fault_amps(hydro, 2_300_000_001) == "99.9 A"
  expect root_load_amps(hydro, 2300 * 2300) == "10.0 A"
  expect root_load_amps(hydro, 2300 * 2300 + 1) == "10.1 A"
  expect ohms(50_000_000) == "0.050 ohms" and ohms(50_000_001) == "0.051 ohms"
  expect percent(1, 5) == "20.0%" and percent(1, 3) == "33.4%"
}

test "a voltage can rise, but isn't shown below zero" {
  expect volts_left(hydro, -units_per_volt(hydro)) == "231.0 V"
  expect volts_left(hydro, 230 * units_per_volt(hydro) + 1) == "no voltage"
}

test "limits are exact" {
  expect share_of_volts(hydro, 92.5) == "212.75 V" and share_of_volts(hydro, 100) == "230 V"
}
