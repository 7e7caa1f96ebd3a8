	café 😀 end
second 語 line
