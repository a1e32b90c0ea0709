pub table Guest | title: Str {
  pip           | "Pip"
  nana          | "Nana"
  grandpa       | "Grandpa"
  mama          | "Mama"
  papa          | "Papa"
  odile         | "Aunt Odile"
  bruno         | "Uncle Bruno"
  juno          | "Juno"
}
