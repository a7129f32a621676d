// A small list in the Public Suffix List's format.
com
uk
co.uk
github.io
公司.cn

// Every name directly under kobe.jp is an ending, apart from the city's own.
*.kobe.jp
!city.kobe.jp
