test "an announcement names its own field's path" {
  expect Threat.all.map(threat => announcement(threat, Paths { field: 999 })) == [
    "The plow will destroy the ruin layer in rows 4 to 6, as the 1946 season ends.",
    "The gas main will destroy the ruin and villa layers in columns G and H, as the 1966 season ends.",
    "The bypass will destroy all three layers in rows 5 and 6, as the 1996 season ends.",
  ]
}
