#!/bin/sh
# Checks the built program's result and exit codes. It runs in an empty folder.
set -eu

expect_exit() {
  expected_code=$1
  shift
  code=0
  "$@" > printed 2>&1 || code=$?
  if [ "$code" != "$expected_code" ]; then
    echo "$*: expected exit code $expected_code, but got $code: $(cat printed)"
    exit 1
  fi
}

cat > in.csv <<END
member,field,from,to,value,recorded
m,salary,2020-01-01,,100,2020-01-01
m,salary,2021-01-01,,200,2021-01-01
END
cat > expected <<END
member,from,to,salary,hours,membership,conflicts
m,2020-01-01,2020-12-31,100,,,
m,2021-01-01,,200,,,
END

expect_exit 0 "$PROGRAM" in.csv --out new/result
diff expected new/result/periods.csv

cat in.csv | expect_exit 0 "$PROGRAM" - --out piped
diff expected piped/periods.csv

echo 'm,salary,2021-01-01,,300,2021-01-01' >> in.csv
expect_exit 1 "$PROGRAM" in.csv --out piped

# A failed run leaves the old result, and nothing else.
echo 'not a row' >> in.csv
expect_exit 2 "$PROGRAM" in.csv --out new/result
diff expected new/result/periods.csv
[ "$(ls -A new/result | tr "\n" " ")" = "issues.csv periods.csv sources.csv " ]

expect_exit 2 "$PROGRAM" --out piped
expect_exit 0 "$PROGRAM" --help

# An input is never overwritten, whichever way it's reached.
head -3 in.csv > entries.csv
for name in periods.csv sources.csv issues.csv; do
  rm -rf own own-link soft hard
  mkdir own
  cp entries.csv own/$name
  ln -s own own-link
  ln -s own/$name soft
  ln own/$name hard
  for input in own/$name own-link/$name soft hard /dev/stdin -; do
    for folder in own own-link; do
      expect_exit 2 "$PROGRAM" entries.csv $input --out $folder < own/$name
      grep -q "the result would overwrite this input" printed
      diff entries.csv own/$name
    done
  done
done

# Any other file can be standard input.
expect_exit 0 "$PROGRAM" - --out redirected < entries.csv
diff expected redirected/periods.csv
