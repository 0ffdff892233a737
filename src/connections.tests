test parse_tcp {
  "  sl  local_address rem_address   st tx_queue rx_queue tr tm->when retrnsmt   uid  timeout inode"         => none
  "   0: 00000000:07E8 00000000:0000 0A 0:0 00:0 0 0 0 67 1 c0ca7e9e"                                        => (67, :tcp_listener(2024))
  "   1: 0000000000000000FFFF00000100007F:0050 0000000000000000FFFF00000100007F:C350 01 0:0 00:0 0 0 0 68 1" => (68, :tcp(80, 50000))
}

test parse_unix {
  "Num       RefCount Protocol Flags    Type St Inode Path"     => none
  "14c51b72: 00000002 00000000 00010000 0001 01  5520 app.sock" => (5520, :unix_listener)
  "14c51b72: 00000002 00000000 00000000 0002 01  5523 log.sock" => none
  "14c51b72: 00000003 00000000 00000000 0001 03  5521 app.sock" => (5521, :unix_accepted)
  "14c51b72: 00000003 00000000 00000000 0001 03  5522"          => (5522, :unix_client)
}

fn one(inode: Int, socket: Socket) -> Sockets { Map.of_pairs([(inode, socket)]) }

test "a TCP connection counts only if the client is at its other end" {
  client = one(1, :tcp(50000, 80))
  expect served(one(2, :tcp(80, 50000)), client, Map()).keys() == [2]
  expect served(one(2, each(:tcp(80, 50001), :tcp_listener(80))), client, Map()).is_empty()
}

test "a Unix connection counts only if it's new, and the client has one too" {
  server = one(2, :unix_accepted)
  expect served(server, one(1, :unix_client), Map()) == server
  expect served(server, one(1, :unix_client), server).is_empty()
  expect served(server, Map(), Map()).is_empty()
}

test "a client is calling a server only if its socket leads to where that listens" {
  expect is_calling(one(2, :tcp_listener(80)), one(1, :tcp(50000, 80)))
  expect not is_calling(one(2, :tcp_listener(80)), one(1, each(:tcp(50000, 81), :unix_client)))
  expect is_calling(one(2, :unix_listener), one(1, :unix_client))
  expect not is_calling(one(2, :unix_client), one(1, :unix_client))
}
