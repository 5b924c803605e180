# Turkish: the common suffixes of nouns. The apostrophe belongs in the template, except after a digit.

capital I = ı
capital İ = i

# ä is for respellings: an a that takes front suffixes. q, w and x are left out, since a word that
# has them is foreign, and its spelling is no guide.
class vowel = a â ä e ı i î o ö u û ü
class back = a â ı o u û
class front = ä e i î ö ü
class rounded = o ö u û ü
class voiceless = ç f h k p s ş t
class voiced = b c d g ğ j l m n r v y z

# The parts that other suffixes echo.
after A
  last vowel is back -> a
  last vowel is front -> e
after I
  last vowel is back and last vowel is rounded -> u
  last vowel is front and last vowel is rounded -> ü
  last vowel is back -> ı
  last vowel is front -> i
after D
  ends with voiceless -> t
  else -> d

# How a word ends before a vowel.
change soft *p = b
change soft *ç = c
change soft *k = ğ
change soft *nk = ng

# These stay as they are.
change soft top = top
change soft ip = ip
change soft sap = sap
change soft tip = tip
change soft küp = küp
change soft hap = hap
change soft saç = saç
change soft iç = iç
change soft üç = üç
change soft suç = suç
change soft maç = maç
change soft göç = göç
change soft koç = koç
change soft ek = ek
change soft ok = ok
change soft kök = kök
change soft yük = yük
change soft ilk = ilk
change soft aşk = aşk
change soft halk = halk
change soft ırk = ırk
change soft kırk = kırk
change soft fark = fark
change soft park = park
change soft türk = türk
change soft risk = risk
change soft bank = bank
change soft tank = tank
change soft link = link
change soft çek = çek
change soft stok = stok
change soft hukuk = hukuk
change soft ahlak = ahlak
change soft merak = merak
change soft evrak = evrak

# These soften a t.
change soft kağıt = kağıd
change soft kâğıt = kâğıd
change soft dört = dörd
change soft dert = derd
change soft kurt = kurd
change soft yurt = yurd
change soft tat = tad
change soft umut = umud
change soft kilit = kilid
change soft kanat = kanad
change soft senet = sened
change soft armut = armud
change soft yoğurt = yoğurd
change soft cilt = cild
change soft çeşit = çeşid

# These drop a vowel.
change soft şehir = şehr
change soft nehir = nehr
change soft fikir = fikr
change soft isim = ism
change soft resim = resm
change soft metin = metn
change soft izin = izn
change soft beyin = beyn
change soft akıl = akl
change soft ağız = ağz
change soft burun = burn
change soft oğul = oğl
change soft ömür = ömr
change soft vakit = vakt
change soft kayıt = kayd

# These double a consonant.
change soft hak = hakk
change soft his = hiss
change soft sır = sırr
change soft af = aff
change soft hat = hatt
change soft zam = zamm
change soft tıp = tıbb
change soft ret = redd

after plural
  else -> l{A}r
after accusative
  ends with vowel -> y{I}
  else -> {soft}{I}
after dative
  ends with vowel -> y{A}
  else -> {soft}{A}
after locative
  else -> {D}{A}
after ablative
  else -> {D}{A}n
after genitive
  ends with vowel -> n{I}n
  else -> {soft}{I}n
after with
  ends with vowel -> yl{A}
  else -> l{A}
after your
  ends with vowel -> n{I}z
  else -> {soft}{I}n{I}z
after its
  ends with vowel -> s{I}
  else -> {soft}{I}
after was
  ends with vowel -> yd{I}
  else -> {D}{I}

# These are written as words of their own.
after question
  else -> m{I}
after too
  else -> d{A}

say saat = saät
say harf = härf
say kemal = kemäl
say cemal = cemäl
say hilal = hiläl
say iptal = iptäl
say alkol = alköl
say kontrol = kontröl
say rol = röl
say gol = göl
say kabul = kabül
say google = gugıl
say iphone = ayfon
say ABD = a-be-de
say TL = te-le
say ₺ = lira
say $ = dolar
say € = avro
say kg = kilogram
say km = kilometre

words need a â ä e ı i î o ö u û ü
letter a = a
letter b = be
letter c = ce
letter ç = çe
letter d = de
letter e = e
letter f = fe
letter g = ge
letter ğ = ge
letter h = he
letter ı = ı
letter i = i
letter j = je
letter k = ke
letter l = le
letter m = me
letter n = ne
letter o = o
letter ö = ö
letter p = pe
letter q = kü
letter r = re
letter s = se
letter ş = şe
letter t = te
letter u = u
letter ü = ü
letter v = ve
letter w = ve
letter x = iks
letter y = ye
letter z = ze

digits need '
decimal , whole
number 0 = sıfır
number 1 = bir
number 2 = iki
number 3 = üç
number 4 = dört
number 5 = beş
number 6 = altı
number 7 = yedi
number 8 = sekiz
number 9 = dokuz
number 10 = on
number 20 = yirmi
number 30 = otuz
number 40 = kırk
number 50 = elli
number 60 = altmış
number 70 = yetmiş
number 80 = seksen
number 90 = doksan
number 100 = yüz
number 1000 = bin
number 1000000 = milyon
number 1000000000 = milyar
number 1000000000000 = trilyon
