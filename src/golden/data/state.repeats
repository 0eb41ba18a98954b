0ЃХСЫ–Ъ	Іwc*Џ@ЙR>ЇёђRъ;MХҐЄ)ћTШAК 