fn read(allowance: Str, speed: Str) -> Config? {
  json.try_decode<Config>("""
    \{"allowance": "{allowance}", "speed": "{speed}", "free_from": "23:30", "free_until": "06:00"}
    """)
}

test "sizes have decimal units, as on a provider's bill" {
  expect read("1.5GB", "250kB") is some(config)
    and config.allowance.bytes == 1_500_000_000
    and config.speed.bytes == 250_000
}

test "a size or a speed that makes no sense is refused" {
  expect read(each("-1", "lots", "999PB"), "1kB") is none
  expect read("1GB", each("0", "101GB")) is none
}
