# tailtable

Packs a vending machine's prompts into one read-only block, storing a string inside any other that ends with it.
