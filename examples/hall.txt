 #   .   .   S   S   S   S   S   S   S   S   .   .   .   .   .   .   .
             |   |   |   |   |   |   |   |
 .  (.)>(.)>(.)>(.)>(.)>(.)>(.)>(.)>(.)>(.)>(.)>(.)> . > Q > Q >(Q)  .
     ^   ^                                   v   v               v
 .  (.)<(.)<(.)<(.)<(.)<(.)<(.)<(.)<(.)<(.)<(.)<(.)< . < . < . <(P)  .
     ^   ^   |   |   |   |   |   |   |   |   v   v
 C = .   .   S   S   S   S   S   S   S   S   .   . = B   .   .   .   .
     ^   ^                                   v   v
 C = .   .   S   S   S   S   S   S   S   S   .   . = B   .   .   .   .
     ^   ^   |   |   |   |   |   |   |   |   v   v
 .  (.)>(.)>(.)>(.)>(.)>(.)>(.)>(.)>(.)>(.)>(.)>(.)> . > Q > Q >(Q)  .
     ^   ^                                   v   v               v
 .  (.)<(.)<(.)<(.)<(.)<(.)<(.)<(.)<(.)<(.)<(.)<(.)< . < . < . <(P)  .
             |   |   |   |   |   |   |   |
 #   .   .   S   S   S   S   S   S   S   S   .   .   .   .   .   .   .
