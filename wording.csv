phrase,sv,en
clause,punkt {number},clause {number}
clauses,punkterna {numbers},clauses {numbers}
appendix,bilaga {number},Appendix {number}
appendices,bilagorna {numbers},Appendices {numbers}
appendix_heading,Bilaga {number},Appendix {number}
in_main,{clauses} i huvudavtalet,{clauses} of the main agreement
in_appendix,{clauses} i bilaga {number},{clauses} of Appendix {number}
range,{first}–{last},{first}–{last}
last_number,{others} och {last},{others} and {last}
last_group,{others} samt {last},"{others}, and {last}"
item,{number} {item},{number}{item}
