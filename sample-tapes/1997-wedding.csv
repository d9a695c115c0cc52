start,end,word
754.20,754.41,Is
754.45,754.77,this
754.82,755.20,thing
755.21,755.46,on?
756.92,757.33,Right.
760.15,760.51,When
760.54,760.84,Joe
760.88,761.26,first
761.28,761.61,told
761.67,761.91,me
761.96,762.35,about
762.35,762.70,"Ann,"
762.94,763.16,he
763.16,763.56,"said,"
763.79,764.09,"um,"
764.35,764.59,he
764.66,764.98,said
765.04,765.36,he'd
765.43,765.73,met
765.74,766.20,someone
766.21,766.52,who
766.55,767.04,laughed
767.06,767.29,at
767.32,767.59,his
767.63,768.16,parking.
770.23,770.52,And
770.58,770.78,I
770.85,771.24,"said,"
771.45,771.86,marry
771.92,772.28,her.
775.72,775.96,To
775.98,776.28,Ann
776.32,776.58,and
776.59,776.94,Joe!
