#!/bin/sh
# Checks how the work grows when a pipeline doubles. It's counted and not timed, so that a busy
# machine gets the same answer.
set -e

families() {
  for setters in each_optional side_by_side nested; do
    for source in own_field own_type own_arm own_filter; do
      for users in in_a_row each_optional side_by_side nested; do
        for use in read_any read_int read_union change test_int; do
          echo ":$setters, :$source, :$users, :$use, none"
        done
      done
    done
  done

  # Many fields of the input meet as many tested kinds. Asking for an int makes their types as wide.
  echo ":side_by_side, :own_field, :by_kind, :read_any, none"
  for source in own_field own_filtered_field; do
    for users in in_a_row each_optional side_by_side nested by_kind; do
      for use in stop_own_kind convert_own_kind; do
        for wanted in anything int; do
          echo ":side_by_side, :$source, :$users, :$use, $wanted"
        done
      done
    done
  done
}

mkdir -p tmp
families | sed 's/.*/analyze_family(&, each(80, 160))/' |
  stet eval test/growth/families.stet --cost --for 5m |
  awk '/cost for 80:/ { small = $4 } /cost for 160:/ { print $4 / small }' > tmp/growth.txt

# Twice the uses of twice the sources is four times the work. If each use narrows each field of the
# input by a union that's twice as wide, it's eight times. The limits allow for a logarithm.
families | paste - tmp/growth.txt | awk -F '\t' '
  { limit = $1 ~ /own_field.*read_union/ ? 10 : 5 }
  $2 == "" { print "not measured: " $1; failed++ }
  $2 + 0 > limit { printf "%.1f times the work: %s\n", $2, $1; failed++ }
  END { printf "%d of %d families failed\n", failed, NR; exit failed > 0 }
'
