S[GγίΨυIAΙ§	+­w¶ϋ‰ό};ήμΤπHKΈx