# A helper for the scripts beside it.

# Prints the figures of the last `settle` in the file `out`. The arguments name the columns, as the
# table's heading does.
last_settle() {
  awk -v names="$*" '
    $1 == "tick" { for (i = 1; i <= NF; i++) column[$i] = i }
    $NF == "settle" { split($0, row) }
    END {
      count = split(names, wanted)
      for (i = 1; i <= count; i++) printf "%s%s", row[column[wanted[i]]], (i < count ? " " : "\n")
    }
  ' out
}
