# Upgrade the pretend shop
This is safe to try. It only touches a folder named shop-demo, in the one that you start from.

## Set up the shop
```step
run: mkdir -p shop-demo && cd shop-demo
run: printf 'ann,10\nbob,20\n' > orders.csv
check: test "${PWD##*/}" = shop-demo && test -s orders.csv
```

## Close the shop
```step
run: touch closed
check: test -e closed
```

## Back up the orders
```step
run: cp orders.csv backup.csv
capture: ROWS = wc -l < backup.csv
check: test -s backup.csv
```

## Look over the backup
Read backup.csv. If it looks right, say `guide done`.
To see the guide notice a step that was undone, remove backup.csv first.

## Add the currency column
Doing this twice would add the column twice.
```step
unrepeatable
needs: test -e closed
run: sed -i 's/$/,USD/' orders.csv
check: test "$(grep -c ',USD$' orders.csv)" = "$ROWS"
```

## Open the shop
```step
undoes: Close the shop
run: rm closed
check: test ! -e closed
```
