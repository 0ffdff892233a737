#!/bin/sh
# A prepared folder that can't be used is explained, and nothing is graded.
set -eu
. "$(dirname "$0")/helpers.sh"
obey_permissions

# refused FOLDER MESSAGE [SIGN]
refused() {
  card 2 --from "$1" --trial idle:0s --ready "${3:-output:ready}" -- \
    sh -c 'touch "$1/launched"; echo ready; exec sleep 600' sh "$PWD"
  expect_line err "^report-card: can't use the prepared folder: $2"
  expect_no_report "$1"
  [ ! -e launched ] || fail "$1: the service was launched"
}

refused nowhere '"nowhere": no such file or folder'
echo 'not a folder' > backup.tar
refused backup.tar '"backup.tar": it isn.t a folder'
mkfifo pipe
refused pipe '"pipe": it isn.t a folder'

mkdir -p prepared/data
echo one > prepared/count
odd=prepared/data/odd

# holding REASON COMMAND... runs a command that makes $odd.
holding() {
  reason=$1
  shift
  "$@" "$odd"
  refused prepared "\"$odd\": $reason"
  rm -df "$odd"
}

for target in ../count .. nowhere /usr; do holding "it's a link, " ln -s "$target"; done
holding "it's a pipe, " mkfifo
holding "it's a socket, " python3 -c 'import socket, sys; socket.socket(socket.AF_UNIX).bind(sys.argv[1])'
holding 'access is denied' install -m 200 /dev/null
holding 'access is denied' mkdir -m 300
holding 'access is denied' mkdir -m 000

# This one can be listed, but not entered.
chmod 600 prepared
refused prepared '"prepared(/count)?": access is denied'
chmod 300 prepared
refused prepared '"prepared": access is denied'
chmod 700 prepared
touch "$odd"
chmod 600 prepared/data
refused prepared '"prepared/data(/odd)?": access is denied'
chmod 700 prepared/data
rm "$odd"

# A folder may go bad between two runs.
card 2 --from prepared --trial idle:0s --trial idle:0s --check "mkfifo $odd" --ready output:ready -- \
  sh -c 'echo ready; exec sleep 600'
expect_line err "\"$odd\": it's a pipe"
expect_no_report
rm "$odd"

# No scratch folder is made inside the prepared one, even for a moment.
ln -s scratch alias
before=$(stat -c '%y %z' scratch)
for folder in scratch . alias; do
  refused "$folder" "\"$folder\": the scratch folders would be made in it"
done
[ "$(stat -c '%y %z' scratch)" = "$before" ] || fail "the prepared folder was changed"

# A copied file is no sign that the service is ready, though a new one in a copied folder is.
refused prepared/ "\"prepared/count\": it's the --ready file" file:./count
card 0 --from prepared --trial idle:0s --ready file:data/up --keep data/up -- \
  sh -c 'touch data/up; exec sleep 600'

# Nor is a copied file a sign that it's busy.
card 3 --from prepared --trial idle:0s --trial busy:0s --patience 1s --ready output:ready \
  --work 'sleep 600' --busy-file count -- sh -c 'echo ready; exec sleep 600'
expect_line out '^idle +untested '
expect_line out '^busy +untested '
