# Hungarian: the article "a" or "az". `A` is for the start of a sentence.

class vowel = a á e é i í o ó ö ő u ú ü ű
class consonant = b c cs d dz dzs f g gy h j k l ly m n ny p q r s sz t ty v w x z zs

before a
  starts with vowel -> az
  starts with consonant -> a
before A
  starts with vowel -> Az
  starts with consonant -> A

say - = mínusz

words need a á e é i í o ó ö ő u ú ü ű
letter a = á
letter á = á
letter b = bé
letter c = cé
letter d = dé
letter e = e
letter é = é
letter f = ef
letter g = gé
letter h = há
letter i = í
letter í = í
letter j = jé
letter k = ká
letter l = el
letter m = em
letter n = en
letter o = ó
letter ó = ó
letter ö = ő
letter ő = ő
letter p = pé
letter q = kú
letter r = er
letter s = es
letter t = té
letter u = ú
letter ú = ú
letter ü = ű
letter ű = ű
letter v = vé
letter w = duplavé
letter x = iksz
letter y = ipszilon
letter z = zé

decimal , whole
number 0 = nulla
number 1 = egy
number 2 = kettő
number 3 = három
number 4 = négy
number 5 = öt
number 6 = hat
number 7 = hét
number 8 = nyolc
number 9 = kilenc
number 10 = tíz
number 20 = húsz
number 30 = harminc
number 40 = negyven
number 50 = ötven
number 60 = hatvan
number 70 = hetven
number 80 = nyolcvan
number 90 = kilencven
number 100 = száz
number 1000 = ezer
number 1000000 = egymillió
number 1000000000 = egymilliárd
number 1000000000000 = egybillió
