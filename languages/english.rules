# English: "a" and "an". `A` is for the start of a sentence.

class vowel = a e i o u à á â ä å æ è é ê í î ó ô ö ø œ ú ü
class consonant = b c d f g h j k l m n p q r s t v w x y z ç č ñ š ž

before a
  starts with vowel -> an
  starts with consonant -> a
before A
  starts with vowel -> An
  starts with consonant -> A

# A silent h, and a y or an x that begins with a vowel.
say heir* = air
say honest* = onest
say honor* = onor
say honour* = onour
say hour* = our
say hors = or
say homage* = omage / homage
say herb = erb / herb
say herbs = erbs / herbs
say herbal* = erbal / herbal
say yt* = it
say yv* = eev
say xbox* = eksbox
say xmas = eksmas / krismas

# A vowel letter that begins with the sound of y or w. The longest stem wins.
say eu* = yoo
say euler* = oiler
say ewe* = yoo
say once = wuns
say one* = wun
say onero* = onero
say onei* = onei
say ouija = weeja
say ubiq* = yoobik
say ufo = yoo-ef-oh
say uganda* = yooganda
say uk* = yook
say unanim* = yoonanim
say unary = yoonary
say uni* = yooni
say unide* = unide
say unim* = unim
say unimod* = yoonimod
say unin* = unin
say unir* = unir
say unis* = yoonis
say uniss* = uniss
say ura* = yoora
say ure* = yoore
say uri* = yoori
say uro* = yooro
say uru* = yooru
say usa* = yoosa
say use* = yoos
say usi* = yoosi
say usu* = yoosu
say uta* = yoota
say ute* = yoote
say uti* = yooti
say uto* = yooto
say uv* = yoov

# Capitals that could be said either way, and signs.
say FBI = ef-bee-eye
say FAQ = ef-ay-kyoo / fak
say NASA = nasa
say NATO = nato
say SQL = es-kyoo-el / sequel
say UI = yoo-eye
say UK = yoo-kay
say UN = yoo-en
say URL = yoo-ar-el
say US = yoo-es
say USB = yoo-es-bee
say UX = yoo-eks
say - = minus
say − = minus
say + = plus

words need a e i o u y à á â ä å æ è é ê í î ó ô ö ø œ ú ü
letter a = ay
letter b = bee
letter c = see
letter d = dee
letter e = ee
letter f = ef
letter g = jee
letter h = aitch
letter i = eye
letter j = jay
letter k = kay
letter l = el
letter m = em
letter n = en
letter o = oh
letter p = pee
letter q = kyoo
letter r = ar
letter s = es
letter t = tee
letter u = yoo
letter v = vee
letter w = double-yoo
letter x = eks
letter y = wy
letter z = zee

decimal . digits
years in pairs
number 0 = zero
number 1 = wun
number 2 = two
number 3 = three
number 4 = four
number 5 = five
number 6 = six
number 7 = seven
number 8 = eight
number 9 = nine
number 10 = ten
number 11 = eleven
number 12 = twelve
number 13 = thirteen
number 14 = fourteen
number 15 = fifteen
number 16 = sixteen
number 17 = seventeen
number 18 = eighteen
number 19 = nineteen
number 20 = twenty
number 30 = thirty
number 40 = forty
number 50 = fifty
number 60 = sixty
number 70 = seventy
number 80 = eighty
number 90 = ninety
number 100 = wun hundred
number 1000 = wun thousand
number 1000000 = wun million
number 1000000000 = wun billion
number 1000000000000 = wun trillion
