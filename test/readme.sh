#!/bin/sh
# Runs each command that README.md shows with the built program, $PROGRAM, and compares what it
# prints with the lines below the command. There, "..." stands for any lines.
set -eu

project=$(cd "$(dirname "$0")/.." && pwd)
cp -R "$project/examples" .
mkdir tmp
ln -s "$PROGRAM" tmp/main

awk '
  /^```console$/ { count++; is_inside = 1; next }
  /^```$/ { is_inside = 0 }
  is_inside && sub(/^\$ /, "") { print > ("command" count); next }
  is_inside { print > ("shown" count) }
' "$project/README.md"

for command in command*; do
  sh "$command" > out || [ $? = 1 ]  # The exit code is 1 if the couple aren't clear.
  awk '
    NR == FNR { shown[++count] = $0; next }
    shown[done + 1] == "..." { done++; is_skipping = 1 }
    done < count && $0 == shown[done + 1] { done++; is_skipping = 0; next }
    !is_skipping { is_wrong = 1 }
    END { exit is_wrong || done < count }
  ' "shown${command#command}" out || {
    echo "README.md doesn't show what this prints: $(cat "$command")"
    cat out
    exit 1
  }
done
