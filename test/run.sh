#!/bin/sh
# Runs the built program, $PROGRAM, on the example. It starts in an empty folder.
set -eu
example=$(dirname "$0")/../example

"$PROGRAM" "$example/lab.json" "$example/samples.json" > out
grep -q 'Planned 6 of 6 samples' out

code=0
"$PROGRAM" "$example/lab.json" missing 2> err || code=$?
[ "$code" = 2 ]
grep -q 'no such file or folder' err

# The same input gives the same plan.
"$PROGRAM" "$example/lab.json" "$example/samples.json" | cmp - out

# A plan that couldn't be written doesn't pass for one that was.
if [ -w /dev/full ]; then
  code=0
  "$PROGRAM" "$example/lab.json" "$example/samples.json" > /dev/full 2> err || code=$?
  [ "$code" = 3 ]
  grep -q 'the output is incomplete' err
fi

# Nor does one that couldn't be saved.
for target in nowhere/plan out/plan .; do
  code=0
  "$PROGRAM" --save "$target" "$example/lab.json" "$example/samples.json" 2> err || code=$?
  [ "$code" = 3 ]
  grep -q "the plan couldn't be saved" err
done

# A file that isn't a saved plan is safe behind a link too, and a device is no such file.
cp "$example/samples.json" theirs.json
ln -s theirs.json link
code=0
"$PROGRAM" --save link "$example/lab.json" "$example/samples.json" 2> err || code=$?
[ "$code" = 2 ]
grep -q 'link: --save would replace this file' err
cmp theirs.json "$example/samples.json"
"$PROGRAM" --save /dev/null "$example/lab.json" "$example/samples.json" | cmp - out
