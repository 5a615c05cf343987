3Ѓ–5Ып№еБZ‡€Жl^РѓtвФ@OVЄYЇг/ЎRнќ4