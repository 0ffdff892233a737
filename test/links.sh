#!/bin/sh
# Whatever a --keep leads to is lasting data, however it gets there, and the other files aren't.
# The trees are drawn at random, and Linux says where each name leads.
set -eu
. "$(dirname "$0")/helpers.sh"

cat > draw.py <<'END'
import concurrent.futures, glob, os, random, re, subprocess

# A report names five stray files at most, so a tree has five entries. As a pattern, [a] doesn't
# match itself.
files = ["[a]/x", "y"]
tree = 'mkdir "[a]"; touch "[a]/x" y; eval "ln -s $1 l; ln -s $2 \\[a]/m"'
outer_targets = ["[a]", "$SCRATCH/[a]", "[a]/x", "[a]/m", "y", "l", "nowhere", "/usr"]
inner_targets = ["x", "../y", "$SCRATCH/y", "../l", "nowhere"]
declarations = ["l", "l*", "l/x", "l/m", "l/*", "*/m", "l*/x"]

def check(number, outer, inner, declared):
    model = os.path.realpath(f"model-{number}")
    os.mkdir(model)
    subprocess.run(["sh", "-c", tree, "sh", outer, inner], cwd=model, env={
        **os.environ, "SCRATCH": model}, check=True)
    named = glob.glob(f"{glob.escape(model)}/{declared}")
    reached = [os.path.realpath(path) for path in named]
    def is_lasting(name): return any(f"{model}/{name}/".startswith(f"{top}/") for top in reached)

    report = subprocess.run([
        os.environ["PROGRAM"], "--trial=idle:0s", "--ready=output:ready", "--patience=60s",
        f"--keep={declared}", "--", "sh", "-c", f"{tree}; echo ready; exec sleep 600", "sh",
        outer, inner], capture_output=True, text=True)
    case = f"l -> {outer}, [a]/m -> {inner}, --keep {declared}\n{report.stdout}{report.stderr}"
    assert "1 of 1" in report.stdout and not report.stderr, case
    stray = re.search("stray files?: (.*)", report.stdout)
    litter = stray[1].split(", ") if stray else []
    assert [name for name in files if name in litter] == [
        name for name in files if not is_lasting(name)], case

draw = random.Random(1)
cases = [(outer, draw.choice(inner_targets), declared)
         for outer in outer_targets for declared in declarations]
with concurrent.futures.ThreadPoolExecutor(4) as pool:
    list(pool.map(check, range(len(cases)), *zip(*cases)))
END

python3 draw.py > out 2> err || fail "the wrong files were called litter"
expect_nothing_left
