// Common nicknames. Those that are just the start of a name, as Ben is, needn't be listed.

// Each line has a name and then its nicknames.
const listed = """
  abigail abby abbie gail
  alejandro alex jandro
  alexander alec xander sasha lex
  alexandra lexi lexie sasha allie
  allison allie ally
  amelia millie mia amy
  andrew andy drew
  anthony tony
  benjamin benny benji
  catherine cathy cate katie kate
  charles charlie chuck
  charlotte charlie lottie
  christopher topher kit
  daniel danny
  david dave davey
  edward eddie ted teddy ned
  eleanor ellie nora nell
  elizabeth liz lizzy lizzie beth betsy libby ellie
  francisco paco pancho frankie cisco
  gabriela gabby gaby
  gabriel gabe
  guadalupe lupe lupita
  guillermo memo
  henry hank harry
  ignacio nacho
  isabella izzy bella
  jacob jake
  james jim jimmy jamie
  jennifer jenny
  jesus chuy
  john jack johnny
  jonathan jonny
  jose pepe
  joseph joe joey
  josephine josie jo
  katherine kate katie kathy kit
  madeline maddie maddy
  madison maddie maddy
  margaret maggie meg peggy greta
  matthew matty
  michael mike mikey
  mohammed mo
  muhammad mo
  nathaniel nate
  nicholas nick nico
  oliver ollie
  olivia liv livvy
  penelope penny nell
  rebecca becca becky
  richard rick ricky
  robert bob bobby robbie
  samantha sammy
  samuel sammy
  stephen steve
  theodore teddy ted
  thomas tom tommy
  victoria tori vicky
  william bill billy liam willy
  zachary zack zak
  """

const names_by_nickname = read_list()

fn read_list() -> Map<Text, List<Text>> {
  var found = Map<Text, List<Text>>()
  for line in listed.lines() {
    words = line.split(' ').list()
    for nickname in words[1..] { found.get_or_insert(nickname, []).push(words[0]) }
  }

  found
}

// Returns the names that a lower-case word may be short for.
pub fn long_forms(nickname: Str) -> List<Text> { names_by_nickname.get(nickname) else [] }

expect long_forms("teddy") == ["edward", "theodore"] and long_forms("edward").is_empty()
