# Korean: particles. A syllable is heard as its letters, which are Unicode's conjoining jamo, from
# U+1100 on. A final ᆯ is a different character from an initial one, and from the keyboard's ㄹ.

class initial = ᄀ ᄁ ᄂ ᄃ ᄄ ᄅ ᄆ ᄇ ᄈ ᄉ ᄊ ᄋ ᄌ ᄍ ᄎ ᄏ ᄐ ᄑ ᄒ
class vowel = ᅡ ᅢ ᅣ ᅤ ᅥ ᅦ ᅧ ᅨ ᅩ ᅪ ᅫ ᅬ ᅭ ᅮ ᅯ ᅰ ᅱ ᅲ ᅳ ᅴ ᅵ
class final = ᆨ ᆩ ᆪ ᆫ ᆬ ᆭ ᆮ ᆯ ᆰ ᆱ ᆲ ᆳ ᆴ ᆵ ᆶ ᆷ ᆸ ᆹ ᆺ ᆻ ᆼ ᆽ ᆾ ᆿ ᇀ ᇁ ᇂ

after topic
  ends with final -> 은
  ends with vowel -> 는
after subject
  ends with final -> 이
  ends with vowel -> 가
after object
  ends with final -> 을
  ends with vowel -> 를
after with
  ends with final -> 과
  ends with vowel -> 와
after or
  ends with final -> 이나
  ends with vowel -> 나
after is
  ends with final -> 이에요
  ends with vowel -> 예요
after toward
  ends with ᆯ -> 로
  ends with final -> 으로
  ends with vowel -> 로

say % = 퍼센트
say ₩ = 원
say $ = 달러
say € = 유로
say kg = 킬로그램
say km = 킬로미터

words need a e i o u y
letter a = 에이
letter b = 비
letter c = 시
letter d = 디
letter e = 이
letter f = 에프
letter g = 지
letter h = 에이치
letter i = 아이
letter j = 제이
letter k = 케이
letter l = 엘
letter m = 엠
letter n = 엔
letter o = 오
letter p = 피
letter q = 큐
letter r = 알
letter s = 에스
letter t = 티
letter u = 유
letter v = 브이
letter w = 더블유
letter x = 엑스
letter y = 와이
letter z = 제트

decimal . digits
number 0 = 영
number 1 = 일
number 2 = 이
number 3 = 삼
number 4 = 사
number 5 = 오
number 6 = 육
number 7 = 칠
number 8 = 팔
number 9 = 구
number 10 = 십
number 100 = 백
number 1000 = 천
number 10000 = 만
number 100000000 = 억
number 1000000000000 = 조
