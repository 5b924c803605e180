# Hungarian: the article "a" or "az", and four suffixes. `A` is the article that starts a sentence.
# A suffix gets its hyphen after a digit. One after initials or a sign belongs in the template.

class vowel = a á e é i í o ó ö ő u ú ü ű
class back = a á o ó u ú
# é, i and í leave the harmony to an earlier vowel. A word with no other takes front suffixes here,
# which is wrong for a few, such as "híd".
class deciding = a á e o ó ö ő u ú ü ű
class consonant = b c cs d dz dzs f g gy h j k l ly m n ny p q r s sz t ty v w x z zs

before a
  starts with vowel -> az
  starts with consonant -> a
before A
  starts with vowel -> Az
  starts with consonant -> A

# The parts that other suffixes echo: the vowel of the harmony, and the last consonant.
after V
  last deciding is back -> a
  else -> e
after C
  ends with t h -> t
  ends with h h -> h
  ends with consonant h -> ?
  ends with q -> k
  ends with w -> v
  ends with x -> sz
  ends with b -> b
  ends with c -> c
  ends with cs -> cs
  ends with d -> d
  ends with dz -> dz
  ends with dzs -> dzs
  ends with f -> f
  ends with g -> g
  ends with gy -> gy
  ends with h -> h
  ends with j -> j
  ends with k -> k
  ends with l -> l
  ends with ly -> ly
  ends with m -> m
  ends with n -> n
  ends with ny -> ny
  ends with p -> p
  ends with r -> r
  ends with s -> s
  ends with sz -> sz
  ends with t -> t
  ends with ty -> ty
  ends with v -> v
  ends with z -> z
  ends with zs -> zs

change long *a = á
change long *e = é

# `with` writes the last consonant again in full, as in "20-szal". So a word that it touches keeps
# just that consonant's first letter: "busz" gives bus-szal, and "toll" gives tol-lal.
change short *bb = b
change short *cc = c
change short *cs = c
change short *ccs = c
change short *dd = d
change short *dz = d
change short *ddz = d
change short *dzs = d
change short *ddzs = d
change short *ff = f
change short *gg = g
change short *gy = g
change short *ggy = g
change short *hh = h
change short *jj = j
change short *kk = k
change short *ll = l
change short *ly = l
change short *lly = l
change short *mm = m
change short *nn = n
change short *ny = n
change short *nny = n
change short *pp = p
change short *rr = r
change short *ss = s
change short *sz = s
change short *ssz = s
change short *tt = t
change short *ty = t
change short *tty = t
change short *vv = v
change short *zz = z
change short *zs = z
change short *zzs = z

after in
  ends with vowel -> {long}b{V}n
  else -> b{V}n
after dative
  ends with vowel -> {long}n{V}k
  else -> n{V}k
after with
  ends with vowel -> {long}v{V}l
  else -> {short}{C}{V}l
# After a consonant it may take a linking vowel, which the sound doesn't settle.
after accusative
  ends with vowel -> {long}t
  else -> ?

say - = mínusz

words need a á e é i í o ó ö ő u ú ü ű
letter a = á
letter á = á
letter b = bé
letter c = cé
letter d = dé
letter e = e
letter é = é
letter f = ef
letter g = gé
letter h = há
letter i = í
letter í = í
letter j = jé
letter k = ká
letter l = el
letter m = em
letter n = en
letter o = ó
letter ó = ó
letter ö = ő
letter ő = ő
letter p = pé
letter q = kú
letter r = er
letter s = es
letter t = té
letter u = ú
letter ú = ú
letter ü = ű
letter ű = ű
letter v = vé
letter w = duplavé
letter x = iksz
letter y = ipszilon
letter z = zé

digits need -
decimal , whole
number 0 = nulla
number 1 = egy
number 2 = kettő
number 3 = három
number 4 = négy
number 5 = öt
number 6 = hat
number 7 = hét
number 8 = nyolc
number 9 = kilenc
number 10 = tíz
number 20 = húsz
number 30 = harminc
number 40 = negyven
number 50 = ötven
number 60 = hatvan
number 70 = hetven
number 80 = nyolcvan
number 90 = kilencven
number 100 = száz
number 1000 = ezer
number 1000000 = egymillió
number 1000000000 = egymilliárd
number 1000000000000 = egybillió
