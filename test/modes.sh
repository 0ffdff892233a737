#!/bin/sh
# A copy has the prepared folder's names, bytes and permissions, and is removed whatever those are.
set -eu
. "$(dirname "$0")/helpers.sh"
obey_permissions
trap 'chmod -R u+rwx prepared' EXIT

# The tree is drawn at random, and find and cksum say what's in it.
python3 - <<'END'
import os, random
draw = random.Random(1)
names = [b"a", b".hidden", b"my table", b"caf\xe9", b"-x", b"[a]*", b"a\\b\n", b".partial-tree-of-"]
folders = [b"prepared", b"prepared/.git"]
os.makedirs(folders[1])
for number in range(300):
    path = b"%s/%s%d" % (draw.choice(folders), draw.choice(names), number)
    if draw.random() < 0.3:
        os.mkdir(path)
        folders.append(path)
    else:
        with open(path, "wb") as file: file.write(draw.randbytes(draw.choice([0, 1, 4096, 300_000])))
        os.chmod(path, draw.randrange(0o10000) | 0o400)
with open("prepared/run", "w") as file: file.write("#!/bin/sh\necho ready; exec sleep 600\n")
os.chmod("prepared/run", 0o555)
for path in folders: os.chmod(path, draw.randrange(0o10000) | 0o500)
os.chmod("prepared", 0o555)
END

cat > describe.sh <<'END'
find . -mindepth 1 -printf '%p %y %m\n' -type f -exec cksum {} + | LC_ALL=C sort
END
(cd prepared && sh ../describe.sh) > original
{ echo 700; cat original; } > expected

for mask in 000 022 077; do
  umask "$mask"
  rm -f seen
  card 0 --from prepared --trial idle:0s --ready output:ready -- \
    sh -c '{ stat -c %a .; sh "$1/describe.sh"; } >> "$1/seen"; exec ./run' sh "$PWD"
  cat expected expected | diff -a - seen || fail "umask $mask: a copy was wrong"
done

# The copy is removed even if the service can't be launched in it.
card 2 --from prepared --ready output:ready -- ./missing
expect_line err "can't run .*missing"

(cd prepared && sh ../describe.sh) | diff -a original - || fail "the prepared folder was changed"
