#!/bin/sh
# Runs the built program on a very long list, and on single entries of absurd length.
set -eu

cat > house <<'END'
article = {label}|{title}|{pages}
book = {label}|{title}
chapter = {label}|{title}|{book_title}|{pages}
END

# Each of the 100 years has 500 works by the same authors, so their letters run to two places.
awk 'BEGIN {
  for (i = 0; i < 50000; i++)
    printf "Smith JA, van der Berg P. Sleep in room %d. Brain. %d;12(3):451-9.\n", i, 1900 + i % 100
}' > list
"$PROGRAM" --style house list > out
test "$(cut -d '|' -f 1 out | sort -u | wc -l)" -eq 50000
test "$(tail -n 1 out)" = 'Smith and van der Berg 1999sf|Sleep in room 49999|451–459'

# With short spans, it's the same list.
{ cat house; echo 'page_digits = 1'; } > short
"$PROGRAM" --style short list > short_out
sed 's/451–459$/451–9/' out | cmp - short_out

repeat() { awk -v text="$1" 'BEGIN { for (i = 0; i < 20000; i++) printf "%s", text }'; }

echo "$(repeat 'John A. Smith, ')and B. Lee. 1998. Sleep. Penguin." > list
test "$("$PROGRAM" --style house list)" = 'Smith et al. 1998|Sleep'

echo "$(repeat 'John A. Smith, ')and Bo Lee, Sleep (London: Penguin, 1998)." > list
test "$("$PROGRAM" --style house list)" = 'Smith et al. 1998|Sleep'

# A title of absurd length is searched for a second entry without being read again at each word.
echo "Lee, B. (1998). $(repeat 'Aa Bb, ')Sleep. Leeds: Ash." > list
timeout 20 "$PROGRAM" --style house list > out
grep -q '^Lee 1998|Aa Bb, ' out

# Nor is one that could end at any of thousands of quotation marks.
echo "Lee, B. 'Sleep', $(repeat "'Aa', Bb. ")Brain, 12, 1-9 (1998)." > list
code=0
timeout 20 "$PROGRAM" --style house list > out 2> err || code=$?
test "$code" -eq 1
grep -q '^line 1: set aside' err

# Each break is reported, in a link that goes on for thousands of lines.
echo "Lee, B. (1998). {On https://a.example/$(repeat '\n b/')}. Leeds: Ash." > list
code=0
timeout 20 "$PROGRAM" --style house list > out 2> err || code=$?
test "$code" -eq 1
test "$(grep -c '^line 1: may be broken across lines' err)" -eq 20000

# The forms that settle a doubt are as quick with thousands of authors.
echo "$(repeat 'Bo Lee, ')and Jo Orr, \"Sleep,\" Brain 12 (1998): 451-9." > list
test "$(timeout 20 "$PROGRAM" --style house list)" = 'Lee et al. 1998|Sleep|451–459'
echo "$(repeat 'B. Lee, ')Deep Sleep. Boston, MA, USA: Ash, 1998." > list
test "$(timeout 20 "$PROGRAM" --style house list)" = 'Lee et al. 1998|Deep Sleep'

# So are a chapter's editors, wherever they come.
for book in \
  "In: $(repeat 'Lee B, ')editors. Rest. Leeds: Ash; 1998. p. 451-9." \
  "In Rest, edited by $(repeat 'Bo Lee, ')and Al Poe, 451-9. Leeds: Ash, 1998." \
  "in Rest, $(repeat 'B. Lee, ')and A. Poe, Eds. Leeds: Ash, 1998, pp. 451-9." \
  "in Rest (eds $(repeat 'Lee, B., ')& Poe, A.) 451-9 (Springer, 1998)."; do
  echo "Orr, Jo. \"Naps.\" $book" > list
  test "$(timeout 20 "$PROGRAM" --style house list)" = 'Orr 1998|Naps|Rest|451–459'
done

for book in \
  "in $(repeat 'Lee, B., ')and Poe, A. (eds.) Rest. Leeds: Ash, 1998, pp. 451-9." \
  ", pp. 451-9 in Rest, edited by $(repeat 'Bo Lee, ')and Al Poe. Leeds: Ash, 1998."; do
  echo "Orr, Jo. \"Naps\" $book" > list
  test "$(timeout 20 "$PROGRAM" --style house list)" = 'Orr 1998|Naps|Rest|451–459'
done

# A chapter whose title or book could end at any of thousands of words is set aside.
for rest in \
  "$(repeat 'Aa. In ')Rest (pp. 1-9). Leeds: Ash." \
  "$(repeat 'Aa in ')Lee, B. (ed.) Rest. Leeds: Ash." \
  "$(repeat 'Aa. Pp. 1-9 in ')Rest. Leeds: Ash." \
  "\"Naps.\" $(repeat 'Ash Press, ')Penguin, 1998, pp. 1-9."; do
  echo "Orr, J. (1998). $rest" > list
  code=0
  timeout 20 "$PROGRAM" --style house list > out 2> err || code=$?
  test "$code" -eq 1
  grep -q '^line 1: set aside' err
done

# A heading above an indented list makes one entry of it all.
echo "References $(repeat 'Lee, B. (1998) Sleep. Leeds: Ash. ')" > list
code=0
"$PROGRAM" --style house list > out 2> err || code=$?
test "$code" -eq 1
grep -q '^line 1: set aside' err

# None of these is a citation, and each has to be set aside without a long search.
for text in 'Aa. ' 'A. ' 'van ' '{a ' '1998. ' 'A. Van ' 'a) ' 'U of P, '; do
  code=0
  repeat "$text" | "$PROGRAM" --style house > out 2> err || code=$?
  test "$code" -eq 1
  grep -q '^line 1: set aside' err
done

# Nor is there one for a town, a volume, a journal's word or a long initial among thousands.
for text in 'Aa, London: ' 'Aa. London, ' 'Aa. Vol. 2, ' 'Aa. Reviews of sleep. '; do
  echo "Lee, B. (1998). $(repeat "$text")Two reviews, London: Ash." > list
  code=0
  timeout 20 "$PROGRAM" --style house list > out 2> err || code=$?
  test "$code" -le 1
  test "$(cat out err | grep -c -e '^Lee 1998|' -e '^line 1: set aside')" -eq 1
done

echo "$(repeat 'Wang, X-m., ')& Yu, B. (1998). Sleep. Penguin." > list
test "$(timeout 20 "$PROGRAM" --style house list)" = 'Wang et al. 1998|Sleep'
echo "$(repeat 'B. Yu, ')and A. Yu. Sleep in rats. Penguin, 1998." > list
test "$(timeout 20 "$PROGRAM" --style house list)" = 'Yu et al. 1998|Sleep in rats'
