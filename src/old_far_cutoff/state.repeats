ΪE³όψdg‚μτ±ϋMβ4δ[}ΤύκδWιzV°ύ=,Π