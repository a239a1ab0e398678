// How wide text really is in the sheet's font. These are from the files of Liberation Sans, which
// has Arial's widths: the greater of regular and bold, in hundredths of the font's size, rounded
// up.
const by_width: List<(Int, Text)> = [
  (17, "\u{2044}\u{2215}"),
  (24, "'′"),
  (28, " ,./I\\ijl|¦·ÌÍÎÏìíîïĨĩĪīĬĭĮįİıĵĺļłſΐΙΪίιϊІЇіј‘’‚‛∙∫"),
  (29, "ї"),
  (34, "!()-:;[]`ft¡¨²³´¸¹ţŧțˆˇˉ˘˙˚˛˜\u{2dd}\u{37e}΄\u{387}\u{2010}\u{2011}‹›‾"),
  (36, "•▪▫◦"),
  (37, "º"),
  (38, "ª"),
  (39, "*r\{}ľŕŗř"),
  (40, "°ⁿ"),
  (42, "гѓ"),
  (45, "ξτґ"),
  (46, "έ"),
  (47, "΅ζ"),
  (48, "\"ŀťΊε\u{2033}"),
  (49, "тҐℓ"),
  (50, "zźżžз“”„↑↓↕↨∂◊♪"),
  (51, "кќ"),
  (52, "♦"),
  (53, "ς"),
  (54, "♠"),
  (55, "±÷√≈≠≤≥"),
  (56, "#$0123456789J_aceksvxy¢£¤¥§«¯¶»àáâãäåçèéêëýÿāăąćĉċčēĕėęěĳĴķĸśŝşšŷƒǻșγθκλνЈаесухэ"),
  (56, "ѐёєѕўỳ–‗†‡₣₤€"),
  (57, "ЃГ"),
  (58, "µχ"),
  (59, "+<=>^~¬×ΰυϋύчя\u{2212}≡⌐"),
  (60, "♥"),
  (61, "Γδнпџ‼℮⌂⌠⌡■□○●◘◙"),
  (62, "?FLTZbdghnopqu¿ßðñòóôõöøùúûüþđĝğġģĥħĹĻĽĿŁńņňŋōŏőŢŤŦũūŭůűųŹŻŽǿȚΖΣΤάήαβημορόЌКТбви"),
  (62, "йорцьђћѝѳ∆ﬁﬂ"),
  (63, "З│"),
  (64, "ЎУдл"),
  (65, "Ξ"),
  (66, "♣"),
  (67, "EPSVXYÈÉÊËÝÞĒĔĖĘĚŚŜŞŠŶŸȘΕΛΡΥΧΫЀЁЅЕРХỲ"),
  (69, "σ"),
  (71, "ŉЛЧж─┌┐└┘├┤┬┴┼═║╒╓╔╕╖╗╘╙╚╛╜╝╞╟╠╡╢╣╤╥╦╧╨╩╪╫╬▀▄█▌▐░▒"),
  (72, "ďΔφЄЏБДИЙПЬЭ∑∞"),
  (73, "&ABCDHKNRUÀÁÂÃÄÅÇÐÑÙÚÛÜĀĂĄĆĈĊČĎĐĤĦĶŃŅŇŊŔŖŘŨŪŬŮŰŲǺΆΑΒΗΚΝΠЍАВНСЯъ∩▓"),
  (74, "©®Цм"),
  (75, "♀♂♫♬"),
  (76, "ψ"),
  (77, "π\u{2126}"),
  (78, "GOQwÒÓÔÕÖØĜĞĠĢŌŎŐŵǾΘΟОѲẁẃẅ"),
  (79, "Ĳ"),
  (81, "Ω"),
  (83, "ΌΦ∏"),
  (84, "M¼½¾ΏΜΨМш⅛⅜⅝⅞"),
  (85, "ωώщ"),
  (86, "ΈФыю"),
  (87, "Ъ"),
  (88, "Ћф"),
  (89, "%mæǽЂ℅"),
  (91, "Ήњ"),
  (92, "☼"),
  (93, "ΎЖ"),
  (95, "WœŴẀẂẄ"),
  (97, "љ"),
  (98, "Ы∟"),
  (99, "▲►▼◄"),
  (100, "ÆŒǼ—―…‰™←→↔▬"),
  (101, "Ш"),
  (102, "@Щ"),
  (103, "☺"),
  (104, "Ю"),
  (106, "☻"),
  (107, "Њ"),
  (110, "Љ₧"),
  (112, "№"),
]

pub const widths: Map<Char, Int> =
  Map.of_pairs(by_width.flat_map(((width, group)) => group.char_list().map(c => (c, width))))
