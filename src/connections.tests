test parse_tcp {
  "  sl  local_address rem_address   st tx_queue rx_queue tr tm->when retrnsmt   uid  timeout inode"         => none
  "   0: 00000000:07E8 00000000:0000 0A 0:0 00:0 0 0 0 67 1 c0ca7e9e"                                        => (67, :tcp_listener(2024))
  "   1: 0000000000000000FFFF00000100007F:0050 0000000000000000FFFF00000100007F:C350 01 0:0 00:0 0 0 0 68 1" => (68, :tcp(80, 50000))
}

test parse_unix {
  "Num       RefCount Protocol Flags    Type St Inode Path"     => none
  "14c51b72: 00000002 00000000 00010000 0001 01  5520 app.sock" => none
  "14c51b72: 00000003 00000000 00000000 0001 03  5521 app.sock" => (5521, :unix_accepted)
  "14c51b72: 00000003 00000000 00000000 0001 03  5522"          => (5522, :unix_client)
}

fn one(inode: Int, socket: Socket) -> Sockets { Map.of_pairs([(inode, socket)]) }

test "a TCP connection counts only if the client is at its other end" {
  client = one(1, :tcp(50000, 80))
  expect is_serving(one(2, :tcp(80, 50000)), client, Map())
  expect not is_serving(one(2, each(:tcp(80, 50001), :tcp_listener(80))), client, Map())
}

test "a Unix connection counts only if it's new, and the client has one too" {
  server = one(2, :unix_accepted)
  expect is_serving(server, one(1, :unix_client), Map())
  expect not is_serving(server, one(1, :unix_client), server)
  expect not is_serving(server, Map(), Map())
}
